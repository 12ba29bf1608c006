// Reads the values in a budget file. Anything that could be read in two ways is refused.
import time { YearMonth }
import ./budget { Amount, AwardedAmount, BasisPoints, Money, Name, OverheadLimit, Period }

pub data BadValue { message: Text }

pub const month_names: List<Text> = [
  "January", "February", "March", "April", "May", "June",
  "July", "August", "September", "October", "November", "December",
]

fn is_digits(text: Str) -> Bool {
  not text.is_empty() and text.bytes.all(byte => byte.is_digit())
}

// Commas may only separate thousands, since 12,50 is twelve and a half in much of the world.
fn is_whole_number(text: Str) -> Bool {
  groups = text.split(',').list()
  if not groups.all(group => is_digits(group)) { return false }
  groups.size == 1
    or (groups[0].size <= 3 and groups[0][0] != '0' and groups[1..].all(group => group.size == 3))
}

fn is_number(text: Str) -> Bool {
  (whole, fraction) = text.cut('.')
  digits = fraction else "0"
  is_whole_number(whole) and is_digits(digits) and digits.size <= 2
}

pub fn amount(text: Str) -> Amount {
  if not is_number(text) {
    fail BadValue { message: "expected an amount such as 1,250.50, but found \"{text}\"" }
  }

  if Money.read(text.replace(",", "")) is some(money) and Amount.of(money) is some(in_range) {
    return in_range
  }

  fail BadValue { message: "an amount can be at most {budget.max_amount.text().with_commas()}" }
}

fn month(text: Str) -> YearMonth {
  YearMonth.parse(text)
    else fail BadValue { message: "expected a month such as 2027-04, but found \"{text}\"" }
}

// Reads "2027-04 to 2028-03", or one month.
pub fn period(text: Str) -> Period {
  (from, to) = text.cut_text(" to ")
  first = month(from.trim())
  last = month((to else from).trim())
  if last < first { fail BadValue { message: "{text} ends before it begins" } }
  Period { first, last }
}

pub fn month_of_year(text: Str) -> time.Month {
  at = month_names.find_where(name => name.equals_no_case_ascii(text))
    else fail BadValue { message: "expected a month such as April, but found \"{text}\"" }
  at + 1
}

// Splits a total into equal parts, with the odd cents in the earliest ones.
fn spread(total: Amount, count: Int) -> List<Amount> {
  require count >= 1
  claim result.size == count and result.sum() == total

  var parts = List<Amount>()
  for at in 0..count {
    invariant parts.sum().units == total.units / count * at + min(at, total.units % count)

    odd_cent = if at < total.units % count { 1 } else { 0 }
    parts.push(Money.units(total.units / count + odd_cent))
  }

  parts
}

// Reads "100 a month" or "1,200 in total", and returns an amount for each month.
pub fn monthly_amounts(text: Str, month_count: Int) -> List<Amount> {
  require month_count >= 1

  if text.strip_suffix(" a month") is some(each) {
    return List.filled(month_count, amount(each.trim()))
  }

  if text.strip_suffix(" in total") is some(all) { return spread(amount(all.trim()), month_count) }
  only = amount(text)
  if month_count > 1 {
    fail BadValue { message: "write \"{text} a month\" or \"{text} in total\"" }
  }

  [only]
}

fn percentage(text: Str) -> BasisPoints {
  if is_number(text) and Money.read(text) is some(n) and BasisPoints.of(n.units) is some(rate) {
    return rate
  }

  fail BadValue { message: "expected a percentage from 0 to 100, but found \"{text}\"" }
}

pub fn overhead_limit(text: Str) -> OverheadLimit {
  (rate, some(base)) = text.cut('%') else return :fixed(amount(text))
  match base.trim() {
    "of direct costs" => :of_direct(percentage(rate.trim()))
    "of the request" => :of_request(percentage(rate.trim()))
    else => fail BadValue {
      message: "write \"{rate}% of direct costs\" or \"{rate}% of the request\"",
    }
  }
}

// An award with no amount is in full.
pub type Decision = awarded(AwardedAmount?) | declined

pub fn decision(text: Str) -> Decision {
  if text.equals_no_case_ascii("declined") { return :declined }
  (word, rest) = text.cut(' ')
  if not word.equals_no_case_ascii("awarded") {
    fail BadValue {
      message: "expected \"awarded\", \"awarded 9,000\" or \"declined\", but found \"{text}\"",
    }
  }

  part = amount(rest else return :awarded(none))
  if part == 0 {
    fail BadValue { message: "an award can't be zero, so write \"declined\"" }
  }

  :awarded(part)
}

// Reads a name that lists can refer to, so it can't have one of their separators.
pub fn name(text: Str) -> Name {
  if text.has(',') or text.has('=') {
    fail BadValue { message: "the name \"{text}\" can't have a comma or an equals sign" }
  }

  Name(text)
}

pub fn names(text: Str) -> List<Name> {
  // No name in a list is left out.
  spec typed = text.parts(',')
  claim if succeeds {
    result.size == typed.size and every at, each in result { each.text == typed[at].trim() }
  }

  parts = text.split(',').map(part => part.trim())
  if parts.any(part => part.is_empty()) {
    fail BadValue { message: "expected names with commas between them" }
  }

  parts.map(part => name(part))
}
