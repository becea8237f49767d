fn parts(name: Str, separator: Separator) -> Text? {
  split(name, separator).map(found => "{found.prefix.digits()}|{found.title}")
}

test parts {
  "03-Loops", "-"                 => "03|Loops"
  "03-10-Minute Drills", "-"      => "03|10-Minute Drills"
  "007-1984", "-"                 => "007|1984"
  "2. 1.5 Volts", ". "            => "2|1.5 Volts"
  "1.5 Volts", ". "               => none
  "3D Graphics", "-"              => none
  "12 Angry Men", "-"             => none
  "Python 3-Basics", "-"          => none
  "1984", "-"                     => none
  "04-", "-"                      => none
  "-Loops", "-"                   => none
  "1234567890123456789-Hash", "-" => none
}
