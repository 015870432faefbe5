# tablenotes
A Stet package that places footnote markers on a table's cells, rows, columns or title.
