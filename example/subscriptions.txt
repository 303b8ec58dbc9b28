# A listener's name, and then one of its patterns.
archive     #
archive     $SYS/#
alarm       home/garage/door
heating     home/+/temp
home-panel  home/#
lights      +/+/lamp
weather     outside/#
