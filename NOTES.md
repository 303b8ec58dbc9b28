# Notes

## Open questions
- **Whose wildcards?** The spec names no broker. The program follows MQTT: `/` parts the levels, `+`
  stands for one level, and `#` for a whole branch.
- **Is "the same topics" meant for each subscription, or for a listener's all together?** For each
  subscription, since a listener may give each one its own handler. So when a topic moves from one of
  a listener's subscriptions to another, both are rewritten, though it gains and loses nothing.
- **May replacement patterns overlap?** Yes, where that makes the set shorter. Some brokers deliver a
  copy for each pattern that matches, so the screen warns of it.

## What must always hold
1. With its replacement patterns, a listener gets every known topic that it got before, under the
   new name, and no other.
2. A subscription that still works is left alone.
3. No two topics ever share a path. A move that would make them is refused, and changes nothing.
4. A move loses no topic, and renames nothing outside its branch.
5. The screen names every listener that would gain or lose messages, and the right topics.
6. What I save is what I saw, whole. Saving never harms my input files, and quitting never drops my
   moves without asking.
