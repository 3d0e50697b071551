# Notes

## Open questions about the spec
- **Is a file that a script names in full reachable, or uncertain?** The spec both follows script
  strings and calls what they might name uncertain. Here it's uncertain, since nothing shows that
  the string is used as an address. Only an `import` makes a file reachable from a script.
- **Is an unused size of a picture that's in use an orphan?** Here it isn't: a family is kept or
  orphaned whole, even if only orphans name that size. Sizes are told by their names.
- **Are only images and fonts reported?** Here every file is, since the bytes have to add up to the
  folder's total, and an island is usually an old page with what it used.
- **May an island refer to a file that's still in use?** Here it may, as an old page links to the
  home page. That doesn't join it to anything.

## Rules that must always hold
1. A file that my site uses, or might use, is never called an orphan.
2. A file that only orphans refer to is an orphan too.
3. A file that a script string might name is uncertain, and is left out of the savings.
4. Reachable, uncertain and orphaned bytes add up exactly to the folder's total.
5. Every orphan is in one island, I can remove an island without breaking any file outside it, and
   the largest island comes first.
6. For any file that survives, I can be shown a true chain of references that leads to it.
7. Nothing in my folder is ever changed.
