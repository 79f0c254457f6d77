/* The warning's room is kept while it's empty, so that it moves nothing when it comes. */
.stale { min-height: 1lh }
@media (width < 30rem) {
  .stale { min-height: 2lh }
}
