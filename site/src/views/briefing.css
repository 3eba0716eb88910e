h1 { font-size: 2.2em; line-height: 1.1 }
