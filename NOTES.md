# Notes

## Open questions about the spec
- **What if the must-run combinations alone take more than the allowance?** The spec says that every
  valid one is included, so they stay in the list, and the form says how far over it is.
- **May a list be exported when the allowance leaves pairs untested?** The spec says "exports the job
  list, or shows what would go untested". The form shows those pairs, and still lets the maintainer
  export the jobs that fit. The file then says that its coverage is partial, and lists the pairs.
- **What is a usable pair?** Here it's two values, of different dimensions, that some whole job can
  hold without holding a forbidden pair. So other rules can make a pair unusable although nobody
  forbade it. A must-run combination is valid on the same terms, and may leave dimensions open.

## Rules that must always hold
1. No job contains a pair that I forbade, and every job has one value for each dimension.
2. Every must-run combination that can be run is in the list. I'm told about one that can't.
3. I'm told that coverage is full only when every usable pair is in a job. Otherwise I'm shown
   exactly the pairs that go untested.
4. The list stays within my allowance, unless my must-run jobs alone exceed it.
5. The same answers always give me the same list.
6. The list that I see or export is for the answers on the form now, never for earlier ones.
7. My answers aren't lost without my being told, and a file that can't be read isn't overwritten.
