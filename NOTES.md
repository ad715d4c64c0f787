# Notes

## Open questions
- **Which formats?** SPEC.md names neither editor. Readers' marks come in as JSON, and the copy goes
  out as CriticMarkup, a plain-text format that allows one highlight or suggestion on any stretch.
- **Which language?** The few words that the program adds are in English, like SPEC.md.

## Rules that must always hold
1. Rejecting all suggestions gives back my story, character for character.
2. No stretch of the story has more than one highlight or suggestion.
3. My comment is there, under my name and with its replies, on all of the passage that I marked.
4. No highlight or suggestion splits a letter from its accent.
5. If suggestions conflict, all of them become comments, and none is favored. If nobody's
   conflicts with mine, it stays a suggestion.
6. The report tells me of every anchor that was widened, divided or demoted.
7. The story and the readers' files are never overwritten.
