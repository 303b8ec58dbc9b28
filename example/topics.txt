# One topic on each line.
home/bedroom/humidity
home/bedroom/lamp
home/bedroom/temp
home/garage/door
home/garage/lamp
home/garage/temp
home/kitchen/humidity
home/kitchen/lamp
home/kitchen/temp
outside/garden/lamp
outside/garden/rain
outside/garden/temp
$SYS/uptime
