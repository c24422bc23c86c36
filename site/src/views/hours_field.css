p { margin: 0 0 .3rem; font-size: .875rem; font-weight: 500 }
