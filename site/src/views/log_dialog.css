.log-dialog {
  --code-min-height: 14rem;
  --code-max-height: 42vh;
  width: min(48rem, 94vw);
  max-width: none;
}

p, ul, li { margin: 0 }
.alert { overflow-wrap: anywhere }
