test parse_request {
  "read 7"        => some(:read(7))
  "write 7 a  b " => some(:write(7, "a  b "))
  "write 7"       => some(:write(7, ""))
  "read"          => none
  "read 7 8"      => none
  "read seven"    => none
  "erase 7"       => none
}
