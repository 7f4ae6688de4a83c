h2 { outline: none }
.columns { --column-width: 15rem; margin-top: 18px }
.columns > div { font-size: 0.87rem }
ol { margin: 0; padding-left: 1.3rem; list-style: decimal }
li { margin: 0 0 12px }
