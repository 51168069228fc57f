# Notes

## Open questions
- **What are the numbers?** SPEC.md gives none for experience, authority, the votes that decide a case or the checks that a reviewer may miss. Those in README.md suit a small forum.
- **Where does a member's record come from?** Here it's upvotes on their answers. So that new accounts can't promote each other, only a moderator or someone who has had an upvote may give one. A member in good standing who runs several accounts isn't detected.
- **How hidden is a check?** Its replies look like a real case's, and name no question. But questions are public, so a reviewer who looks for the text can see that its case is settled. That's taken as paying attention.
- **What if a friend adds the tag?** It counts. The rule is read as being about the editor's own power.

## Rules that must always hold
1. Following duplicate links never takes me round in a loop.
2. Following duplicate links always brings me to a question that has an answer.
3. Adding a tag to a question never gives me more say over it.
4. What I answer on a hidden check never changes a real question, or the votes on one.
5. Nobody closes or reopens a question alone, votes twice on a case, or votes on their own question.
6. My question is only closed for a reason that a reviewer gave, and no other reason had more weight.
7. The replies to a review don't tell me whether it's a check.
