.coins { font-weight: 700; font-variant-numeric: tabular-nums; white-space: nowrap }

i {
  display: inline-block;
  width: 0.82em;
  height: 0.82em;
  margin-right: 0.25em;
  border: 1px solid #a86c12;
  border-radius: 50%;
  background: radial-gradient(circle, #f0b429 42%, #ffe08a 48%);
  vertical-align: -0.05em;
}
