# Notes

## Open questions
- Where does a misdirected puppy come back to? Here it trots home to the kennel and doesn't ride
  again, so that no puppy is counted twice.
- SPEC.md gives no way to win or lose. Here nobody loses, and play goes on year after year.

## Rules that must always hold
1. The gate copies the majority of the three examples on its shelf that are most like the arrival.
   It never peeks at what the arrival really is.
2. I can always see the examples that swayed the gate, even after I've taken them off the shelf.
3. Every arrival is counted once, in the tally for what it was and where it went.
4. Every puppy that's sent to the basket comes home, just as it was.
5. Only I change the shelf and the dials, and a trait that I turn down to 0 counts for nothing.
6. Muffins and puppies change slowly enough that I can keep up, and far enough that I have to.
7. The map shows what the gate would really do, as it's set now.
