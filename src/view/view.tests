import ./screen_helpers { after, down }

test "m returns to the machine from anywhere" { expect after("8000\r{down}\r\rm") == after("") }
