# Notes

## Open questions for the owner
- **Which clock do quarters follow?** They are calendar quarters in UTC. If the rights society
  goes by local time, settle that before the first return is accepted.
- **What are "the accepted logs"?** Here they are the logs and music lists as they stood at the
  revision that the officer last accepted for that quarter. A later upload shows in the draft, and
  changes nothing that's filed until an officer accepts it as a supplement.
- **Should a flag stop a return?** It doesn't, so that one slow producer can't make the network
  miss its deadline. The missing details follow in a supplement.
- **Which composer details are needed?** At least one composer, each with a name and a society.

## Rules that must always hold
1. We report exactly the seconds in which a piece was on the air: through any borrowed segments,
   only the part that was aired, and nothing that was interrupted.
2. Every repeat is counted, and nothing is counted twice because it was logged twice.
3. The original return plus its supplements equals a fresh calculation from the accepted logs.
4. A supplement holds only what has changed.
5. What's filed is what an officer reviewed, and neither it nor the uploads behind it ever change.
6. Only a station or an officer changes that station's logs, and only a producer or an officer
   changes that producer's lists.
7. Music that lacks composer details is reported and flagged. Airtime that no music list covers
   is flagged too.
