// The English words that have a part to play in reading a pitch. All are in lower case, and those
// with a hyphen are written without it.

fn set_of(words: Str) -> Set<Text> { Set.of(words.words().map(word => copy word)) }

// Words that only hold a sentence together.
pub const filler: Set<Text> = set_of("""
  a about above across after all also among an and any are as at be been before being below between
  both but by can could did do does during each for from had has have if in including into is it its
  may more most must no not of on only or other our out over per shall should since so such than that
  the their them there these they this those through to under up upon us versus via vs was we were
  what when where which while who will with within without would you your
  """)

// Words that any pitch might use, whoever the client is.
pub const stock: Set<Text> = set_of("""
  acquisition actual adjusted advisor advisory agenda alternative analysis annual appendix approach
  assumption average balance bank banking based basis benchmarking billion board broker business
  buyer cagr capex capital capitalization case cash chart co committee companies company comparable
  confidential consensus consideration content corp corporate credentials current data date dcf debt
  director disclaimer discounted discussion draft earnings ebit ebitda ended enterprise equity
  estimate ev executive field filing financial financing fiscal flow football forecast free fy glance
  gross growth high highlight historical illustrative implied inc income indicative industry
  information introduction investment key landscape lbo low ltd ltm management margin market
  material mean median merger million multiple net next note ntm operating opportunity outlook
  overview page peer performance plan position positioning potential precedent preliminary prepared
  presentation price private process profile project projected projection proposed public range
  rationale recommendation report research revenue review sales sector selected sensitivity share
  sheet situation slide source statement step strategic strictly structure subject summary table
  team timeline total trading transaction update uses valuation value wacc year
  """)

pub fn is_stock(word: Str) -> Bool { stock.has(word) or stock.has(word.trim_suffix("s")) }

// A small number after one of these is a position, as in "Phase 2".
pub const counters: Set<Text> = set_of("""
  appendix case chapter day exhibit figure month note option page part phase round scenario section
  slide stage step table tier top week year
  """)

// A number that's joined to one of these names a period, as in "FY25".
pub const periods: Set<Text> = set_of("cy fy h q")

// A year soon after one of these dates an event, and isn't the heading of a column.
pub const dating: Set<Text> = set_of("""
  acquired appointed est established founded incorporated ipo joined launched listed opened since
  january february march april may june july august september october november december
  jan feb mar apr jun jul aug sep sept oct nov dec
  """)

// A number that's hyphenated to one of these is part of a term, as in "52-week" and "10-K".
pub const compounds: Set<Text> = set_of("day week month year f k q")

pub const currency_codes: Set<Text> =
  set_of("aud brl cad chf cny dkk eur gbp hkd inr jpy nok rmb sek sgd usd zar")

pub const dollars: Set<Text> = set_of("$ aud cad hkd sgd usd")

// A full stop after one of these doesn't end a sentence.
pub const abbreviations: Set<Text> = set_of("approx dr est mr mrs ms st vs")

// A full stop after one of these may or may not.
pub const short_forms: Set<Text> = set_of("""
  bros co corp inc jr llc llp lp ltd no plc sr jan feb mar apr jun jul aug sep sept oct nov dec
  """)

// The words for each of a figure's units, and its usual spelling.
table Unit | words: Str        | key: Str {
  thousand | "k thousand"      | "k"
  million  | "m mm mn million" | "m"
  billion  | "b bn billion"    | "bn"
  trillion | "tn trillion"     | "tn"
  percent  | "percent pct"     | "%"
  points   | "bp bps"          | "bps"
  times    | "x"               | "x"
  ordinal  | "st nd rd th"     | "th"
}

pub const units: Map<Text, Text> = Map.of_pairs(
  Unit.all.flat_map(unit => unit.words.words().map(word => (copy word, copy unit.key)))
)
