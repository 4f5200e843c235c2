/* The buttons stand on either side of the bassist. */
.invitation { position: absolute; inset: 0; display: grid; grid-template-columns: 1fr 1fr; align-items: center; gap: max(14%, 64px); }
button { justify-self: start; box-shadow: 0 3px 14px #0007; }
.primary { justify-self: end; }
