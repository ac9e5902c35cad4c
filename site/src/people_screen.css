/* Leaves a gap after the role's name, and between its badges. */
span:not(:last-child) { margin-inline-end: 0.3rem }
