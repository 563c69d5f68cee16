fn week(number: Int) -> Plan { Plan("W{number}") }

// W2 and W3 were opened from files, and then W1 was chosen from the list. W4 is a change to W1.
fn is_listed_on_the_way(left: Int, shown: Int) -> Bool {
  past = [(1, 2, false), (2, 3, false), (3, 1, true)].map(
    ((from, to, is_from_list)) => Replacement { left: week(from), shown: week(to), is_from_list }
  )
  must_be_listed(past, week(left), week(shown))
}

test is_listed_on_the_way {
  1, 3 => true
  3, 1 => true
  3, 2 => true
  1, 2 => true
  2, 3 => false
  2, 1 => false
  1, 4 => false
  4, 1 => false
}
