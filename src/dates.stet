// Reads the dates that publishers put on their items, and the fetch times in snapshots' names.
import unicode
import zone

// `clock` is the time of day that was written, as if it were in UTC. `offset` is the stated zone.
pub data Stamp { clock: Moment, offset: Duration? }

// Returns none if no zone was stated.
pub fn Stamp.moment(self) -> Moment? { @clock - try @offset }

// Whether it's midnight as it's written, or in Cairo's winter or summer time, whatever the season.
// Such a date usually stands for a whole day.
pub fn Stamp.is_midnight(self) -> Bool {
  if @clock == @clock.round_down(24h) { return true }
  moment = @moment() else return false
  in_utc = moment - moment.round_down(24h)
  in_utc == 21h or in_utc == 22h
}

// Whether a date moved forward. Putting another zone on the same time of day is how a publisher
// mends a wrong zone, so that isn't a move.
pub fn has_advanced(earlier: Stamp?, later: Stamp?) -> Bool {
  (some(before), some(after)) = (earlier, later) else return false
  match (before.moment(), after.moment()) {
    (some(from), some(to)) => to > from and after.clock != before.clock
    (none, none) => after.clock > before.clock
    else => false
  }
}

// Accepts RSS's dates, in English or Arabic, and Atom's.
pub fn parse(written: Str) -> Stamp? {
  text = in_english(written)
  parsed = try (zone.parse_iso8601(text) else zone.parse_email_date(text))
  local = parsed.local_time()
  Stamp {
    clock: local.date.at(local.time),
    offset: parsed.offset.map(seconds => Duration.from_seconds(seconds)),
  }
}

// Reads a name such as 20270108T090000Z.xml. It has to state its zone, since a guess would be
// blamed on the publisher.
pub fn fetch_time(file_name: Str) -> Moment? {
  (stem, _) = file_name.cut_last('.')
  parsed = try (zone.parse_iso8601(file_name) else zone.parse_iso8601(stem))
  parsed.moment()
}

fn in_english(written: Str) -> Text {
  if written.bytes.is_ascii() { return written }
  var text = ""
  for char in written.chars {
    if unicode.digit_value(char) is some(digit) {
      text.add_int(digit)
    } else if not unicode.is_default_ignorable(char) {
      text.push_char(if char == '،' or char.is_space() { ' ' } else { char })
    }
  }

  text.words().map(word => copy (english_word(word) else word)).join(" ").trim()
}

table english_word(arabic: Str) -> Str? {
  "يناير"                                   => "Jan"
  "فبراير"                                  => "Feb"
  "مارس"                                    => "Mar"
  "أبريل" or "إبريل" or "ابريل"             => "Apr"
  "مايو"                                    => "May"
  "يونيو" or "يونيه"                        => "Jun"
  "يوليو" or "يوليه"                        => "Jul"
  "أغسطس" or "اغسطس"                        => "Aug"
  "سبتمبر"                                  => "Sep"
  "أكتوبر" or "اكتوبر"                      => "Oct"
  "نوفمبر"                                  => "Nov"
  "ديسمبر"                                  => "Dec"
  "ص"                                       => "AM"
  "م"                                       => "PM"
  "السبت" or "الأحد" or "الاحد" or "الجمعة" => ""
  "الاثنين" or "الإثنين" or "الثلاثاء"      => ""
  "الأربعاء" or "الاربعاء" or "الخميس"      => ""
  else                                      => none
}
