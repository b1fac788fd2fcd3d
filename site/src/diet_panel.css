/* A note hangs in the gap under its field. Otherwise the rows would jump as a share is set. */
ul.portions { gap: 14px; padding-bottom: 8px; }
.input { position: relative; }
.note { position: absolute; top: calc(100% + 1px); left: 0; white-space: nowrap; }

/* A touch screen has taller fields, and larger figures. */
@media (pointer: coarse) {
  ul.portions { --field-width: 6rem; gap: 24px; padding-bottom: 16px; }
}
