@media (min-width: 900px) {
  .rule { min-width: 270px }
}
