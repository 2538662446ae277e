// Pesäpallo's nine fielding positions, from home base outward.
pub table Position | code: Str | label: Str        | finnish: Str {
  pitcher          | "L"       | "Pitcher"         | "Lukkari"
  catcher          | "S"       | "Catcher"         | "Sieppari"
  first_base       | "1V"      | "First base"      | "Ykkösvahti"
  second_base      | "2V"      | "Second base"     | "Kakkosvahti"
  third_base       | "3V"      | "Third base"      | "Kolmosvahti"
  right_shortstop  | "2P"      | "Right shortstop" | "Kakkospolttaja"
  left_shortstop   | "3P"      | "Left shortstop"  | "Kolmospolttaja"
  right_field      | "2K"      | "Right field"     | "Kakkoskoppari"
  left_field       | "3K"      | "Left field"      | "Kolmoskoppari"
}
