// How much room text really takes in DejaVu Sans, to set against the program's estimates. The
// numbers are from the font's own tables, in thousandths of its size, rounded up.

pub const characters = "abcdefghijklmnopqrstuvwxyzABCDEFGHIJKLMNOPQRSTUVWXYZ0123456789é'’- +→()."
  + "!\"#$%&*,/:;<=>?@[\\]^_`\{|}~–—“”‘…Éß"

const regular_widths: List<Int> = [
  613, 635, 550, 635, 616, 353, 635, 634, 278, 278, 580, 278, 975, 634, 612, 635, 635, 412, 521,
  393, 634, 592, 818, 592, 592, 525, 685, 687, 699, 771, 632, 576, 775, 752, 295, 295, 656, 558,
  863, 749, 788, 604, 788, 695, 635, 611, 732, 685, 989, 686, 611, 686, 637, 637, 637, 637, 637,
  637, 637, 637, 637, 637, 616, 275, 318, 361, 318, 838, 838, 391, 391, 318,
  401, 460, 838, 637, 951, 780, 500, 318, 337, 337, 337, 838, 838, 838, 531, 1000, 391, 337, 391,
  838, 500, 500, 637, 337, 637, 838, 500, 1000, 519, 519, 318, 1000, 632, 630,
]

const bold_widths: List<Int> = [
  675, 716, 593, 716, 679, 436, 716, 712, 343, 343, 666, 343, 1042, 712, 688, 716, 716, 494, 596,
  479, 712, 652, 924, 646, 652, 583, 774, 763, 734, 831, 684, 684, 821, 837, 373, 373, 775, 638,
  996, 837, 851, 733, 851, 771, 721, 683, 813, 774, 1104, 771, 725, 726, 696, 696, 696, 696, 696,
  696, 696, 696, 696, 696, 679, 307, 380, 416, 349, 838, 838, 458, 458, 380,
  457, 521, 838, 696, 1002, 873, 523, 380, 366, 400, 400, 838, 838, 838, 581, 1000, 458, 366, 458,
  838, 500, 500, 712, 366, 712, 838, 500, 1000, 658, 658, 380, 1000, 684, 720,
]

// How far letters may reach above and below the baseline.
pub const ascent = 929
pub const descent = 236

pub fn width(character: Char, is_bold: Bool) -> Int {
  at = characters.char_list().find(character) else panic("{character} wasn't measured")
  if is_bold { bold_widths[at] } else { regular_widths[at] }
}
