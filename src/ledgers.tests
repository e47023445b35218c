test name_cell {
  "Ann-Marie O'Neil" => "Ann-Marie O'Neil"
  "=1+1"             => "'=1+1"
  "+44 20"           => "'+44 20"
  "-5"               => "'-5"
  "@ann"             => "'@ann"
  "Lee, Ann"         => `"Lee, Ann"`
  `Bo "BD"`          => `"Bo ""BD"""`
  `=F("a",1)`        => `"'=F(""a"",1)"`
  "Ann\r\n=Bo"       => "Ann\u{fffd}\u{fffd}=Bo"
}
