@media screen and (width >= 56rem) {
  .papers { overflow-y: auto }
}
