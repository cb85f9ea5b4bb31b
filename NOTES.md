# Notes

## Open questions
- **When is a source "new"?** Here it's when a chapter first cites it. Only cited works are told
  apart, or a thesis could cite "2019b" with no "2019a" in its bibliography. So submitting a source
  can put an earlier marker in doubt, and citing it can revise an earlier short form. Both are
  reported.
- **Should a thesis outlive its connection?** Here it doesn't. The spec speaks of a session, and has
  no accounts, so nothing is saved and nobody can reach another writer's thesis.

## Rules that must always hold
1. Two different works never share a finished short citation.
2. The bibliography lists every work that I cited exactly once, and nothing else.
3. My text outside the markers comes back unchanged, byte for byte.
4. I get the same thesis whatever order I uploaded the chapters in.
5. The server never guesses which work I meant. It asks, and won't finish until I've answered.
6. If a new source changes a citation in a chapter that I've already sent, I'm told which chapter.
