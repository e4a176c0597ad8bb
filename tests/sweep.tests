test "the checksum that the built sweep expects is right" { expect checksum() == expected_checksum }
