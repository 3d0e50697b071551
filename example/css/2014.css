body { background: url(../img/wheat.svg) }
