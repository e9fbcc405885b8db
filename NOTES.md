# Notes

## Open questions about the spec

- **Does a stake have a size, and can an owner hold two in one company?** The spec says neither.
  Here a stake is just an owner and a company, any stake counts toward a circle, and a second one
  for the same pair is refused.
- **What does a commit "list"?** Here it lists each page that changed, and the spare page that now
  holds it. Small changes take the same path as large regroupings, so there's one way to recover.

## Rules that must always hold

1. Two companies share a group exactly when each can be reached from the other through stakes.
2. Every count between two groups equals the stakes that it stands for.
3. Selling a stake between different groups never regroups anything, and a sale inside a group
   reexamines only that group.
4. After a crash, a power cut or a disk failure, I see all of a change or none of it, and never
   half of a regrouping.
5. A change that I was told is saved stays saved, and one that was refused changes nothing.
6. A damaged file is reported, and never gives me a wrong answer.
