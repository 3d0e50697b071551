h1 { background: url(../img/loaf.svg) }
