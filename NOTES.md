# Notes

## Open questions about the spec

- **May a pulse cross a dot that already shows the pulse's face?** On real panels that only wastes
  current. "Disturb no other dots" is read strictly here, so it may not.
- **When is a frame late?** Every disc takes the same time to turn, so that delay isn't counted. A
  frame is late if its last pulse ends after the next frame is due.
- **For how long does a marked frame have to appear?** For `--hold`, with every disc at rest.

## Rules that must always hold

1. A dot that is already correct never flips, and a pulse reaches no dot but those it is meant for.
2. No dot is pulsed again while it is turning.
3. The wall never draws more current than its limit, and no panel drives more than it is wired for.
4. Every marked frame appears complete, in order, and stays long enough to be in the animation.
5. The wall ends on the last frame, and every frame that was late or skipped is reported.
6. The animation and the sound show what the pulses did, at the time that they did it.
