# Notes

## Open questions
- **Where do an unbroken section's spares go?** SPEC.md doesn't say. They follow its content in the same run, since the section couldn't use them anywhere else. So a spare that fails moves the whole section, or rejects the board if the section's start is fixed too.
- **Does each copy of a section get its own spares?** We assume so.
- **Is one wrong read-back enough to give up on a block?** We assume so, and don't retry. A good block that's retired costs less than a weak one that's shipped.

## Rules that must always hold
1. Nothing is placed in a block that's known to be bad, and no such block is erased or written.
2. Every copy of every section has its own blocks and all of its spares, begins at its fixed start if it has one, and is in one run if it has to be unbroken.
3. The layout table is committed only after everything that it points to, and the table itself, has been read back correctly.
4. A verified page that hasn't moved isn't sent again.
5. A board is rejected only if no layout fits it, and it's told why.
6. A board that keeps answering always ends up bootable or rejected.
