import ./samples

test "the header is as large as it's charged for" { expect samples.has_size(Edits(0), header_size) }
