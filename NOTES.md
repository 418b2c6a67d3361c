# Notes
## Open questions
- The spec names "two response speeds" and a range for the observer's. They're taken to be the loop's speed and the observer's, which runs at the top of its range until noise slows it.
- The spec doesn't say how much noise should slow the observer, or how large a load change has to be. Each is a setting with a default.

## Rules that must always hold
1. A command is never outside my size limits, and never moves faster than my rate limit.
2. Hitting a limit is never mistaken for a disturbance.
3. The observer's speed stays inside my range.
4. Logged load changes never overlap, and each starts on a sample that really happened.
5. A steady load that my actuator can hold is canceled, even if my input strength is only rough.
6. A reading or a target that's refused leaves the controller as it was.
