# Notes

## Open questions
- SPEC.md says that tens of megabytes cross "in seconds". This is read as seconds of the
  computer's time. The simulated time depends on the radio's speed and delay.
- SPEC.md doesn't say what happens when an end restarts. Nothing is saved, so both ends then have
  to start a new link, and a map that was unconfirmed on the old link may already be at the office.

## Rules that must always hold
1. The office gets my maps intact and in the order that I sent them, and never gets one twice.
2. An old frame is never mistaken for a new one when the numbers wrap, as long as the radio keeps
   to its delay limit.
3. The sender keeps every frame until it's acknowledged, and only calls a map confirmed once the
   office has it.
4. If the radio stays dead, I'm told exactly which maps are unconfirmed. If it works, they all
   get through.
5. Neither end holds more than a window of frames.
6. The radio isn't filled with needless resends: timeouts follow measured round trips, ignore
   resent frames, and back off during silence.
7. Nothing that comes out of the radio crashes either end.
