// Places footnote markers on a table's cells, rows, columns or title.

pub module

import unicode

part tables, notes, refusals, lifting, exponents, markers
