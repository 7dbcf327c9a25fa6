// What single words suggest about a line. Unless it says otherwise, a function takes lower case.

fn set_of(words: Str) -> Set<Text> { Set.of(words.words().map(word => "{word}")) }

const units = set_of("""
  ns us µs μs ms s m h d sec secs min mins hr hrs millis nanosecond nanoseconds microsecond
  microseconds millisecond milliseconds second seconds minute minutes hour hours day days week weeks
  b kb mb gb tb kib mib gib tib byte bytes am pm
  """)

const calendar_names = set_of("""
  Jan Feb Mar Apr May Jun Jul Aug Sep Oct Nov Dec January February March April June July August
  September October November December Mon Tue Wed Thu Fri Sat Sun Monday Tuesday Wednesday Thursday
  Friday Saturday Sunday
  """)

const domains = set_of("""
  com org net edu gov info biz io ai co dev app cloud local localdomain internal lan corp home svc
  example test invalid au br ca ch cn de es eu fr in it jp nl ru se uk us
  """)

const address_labels = set_of("to from at on via host hostname addr address peer server upstream")

pub fn is_unit(word: Str) -> Bool { units.has(word) }

// This one takes the word as it was written, since "may" and "sat" aren't dates.
pub fn is_calendar_name(word: Str) -> Bool { calendar_names.has(word) }

pub fn is_domain(word: Str) -> Bool { domains.has(word) }

// Whether an address is likely to come next.
pub fn is_address_label(word: Str) -> Bool { address_labels.has(word) }
