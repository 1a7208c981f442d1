# Notes

## Open questions about the spec
- **What contradicts a pattern?** Each pattern is one sentence. "Every row of X has this error" is contradicted by a row of X without it, and "only rows of X have it" by a row outside X with it.
- **What ranks a finding?** The rows that it blocks, and not the rows that it frees. Two broken columns in the same rows each free nothing alone, and would otherwise drop out of sight.
- **What is a cause?** The caller's own code or phrase, compared exactly. It isn't guessed from the message.

## Rules that must always hold
1. Every error is counted in exactly one finding, or in the remainder.
2. A row counts as freed only when all its errors are addressed.
3. Each claimed pattern states exactly how many rows contradict it.
4. An error is only counted in a finding that describes it, and every example is a real error of its finding.
5. A problem is never left in the remainder while a smaller one is shown.
6. The same rows give the same digest, in whatever order they arrive.
