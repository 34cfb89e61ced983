// Countries, by their two-letter codes from ISO 3166-1.

// A flight clears sales if its destination is outside the territory, so only one spelling of each
// country is accepted. Otherwise a flight from GB to "UK" would count as an export.
pub type Country = Text where is_code(it), "must be an ISO 3166 country code, such as GB"

fn is_code(text: Str) -> Bool {
  text.size == 2 and text.bytes.all(b => b is 'A'..='Z') and codes.contains(text)
}

// ISO hasn't assigned three of these: EA is Ceuta and Melilla, IC is the Canary Islands, and XK is
// Kosovo. Saved flights have these codes, so never remove one.
const codes = """
  AD AE AF AG AI AL AM AO AQ AR AS AT AU AW AX AZ BA BB BD BE BF BG BH BI BJ BL BM BN BO BQ BR
  BS BT BV BW BY BZ CA CC CD CF CG CH CI CK CL CM CN CO CR CU CV CW CX CY CZ DE DJ DK DM DO DZ
  EA EC EE EG EH ER ES ET FI FJ FK FM FO FR GA GB GD GE GF GG GH GI GL GM GN GP GQ GR GS GT GU
  GW GY HK HM HN HR HT HU IC ID IE IL IM IN IO IQ IR IS IT JE JM JO JP KE KG KH KI KM KN KP KR
  KW KY KZ LA LB LC LI LK LR LS LT LU LV LY MA MC MD ME MF MG MH MK ML MM MN MO MP MQ MR MS MT
  MU MV MW MX MY MZ NA NC NE NF NG NI NL NO NP NR NU NZ OM PA PE PF PG PH PK PL PM PN PR PS PT
  PW PY QA RE RO RS RU RW SA SB SC SD SE SG SH SI SJ SK SL SM SN SO SR SS ST SV SX SY SZ TC TD
  TF TG TH TJ TK TL TM TN TO TR TT TV TW TZ UA UG UM US UY UZ VA VC VE VG VI VN VU WF WS XK YE
  YT ZA ZM ZW
  """

expect ["AD", "DE", "EA", "GB", "IC", "XK", "ZW"].all(is_code)
expect not ["UK", "EU", "de", "ic", "DEU", "D", "D ", ""].any(is_code)
expect Set.of(codes.words().filter(is_code)).size == 252  // ISO's 249, and those three
