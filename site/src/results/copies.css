select { width: auto; max-width: 13rem }
.copy > .row { margin-bottom: 0.35rem }
.copy + .copy { break-before: page }

@media screen {
  main.copies { width: min(58rem, 100%) }
}
