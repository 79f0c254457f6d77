.cabins { display: grid; grid-template-columns: repeat(10, minmax(0, 1.9rem)) }

/* This has room for two lines, so that the page doesn't jump as the suggestion changes. */
.summary { min-height: 2lh }
