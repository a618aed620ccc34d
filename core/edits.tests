import ../test/support/measure

test "the header is as large as it's charged for" { expect measure.has_size(Edits(0), header_size) }
