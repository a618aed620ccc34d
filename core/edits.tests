import ../test/support/inputs

test "the header is as large as it's charged for" { expect inputs.has_size(Edits(0), header_size) }
