# Notes

## Open questions about the spec
- **Is a circular answer an answer?** Here it is. She recites the loop, keeps it, and doesn't ask
  that question again unless you take it back. "I don't know" and "just because" count too.
- **What is "least explained"?** She may only ask about claims that have no answer, so among those
  it's the one whose subject she has the fewest answers about. The newest wins a tie.
- **How short is a short sentence?** Up to 50 words on a line. She refuses a longer line whole.

## Rules that must always hold
1. She calls my explanation a circle only when she can recite the loop, from things that I said.
2. She never asks again about something that I've answered, unless I took it back.
3. Every step of her speech to Grandma comes from something that I said, and didn't take back.
4. She remembers every because until I take it back.
5. When she asks why, it's about the least explained claim.
6. Nothing that I type crashes the car, and the ride always ends with her speech.
