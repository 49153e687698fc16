import ../fixture
import ../samples { orders_source, valid }

// The audit's verdict on a change to one order and one line. In these cases ' stands for a quote.
fn allows(order: Str, line: Str, added_to_order: Str, added_to_line: Str) -> Bool {
  rules = valid(orders_source)
  [before, after] = [("", ""), (added_to_order, added_to_line)].map(((to_order, to_line)) => {
    text = "\{'orders': [\{'id': 1, {order} {to_order}}], 'lines': [\{{line} {to_line}}]}"
    fixture.parse(text.replace("'", "\""), rules).tables
  }) else panic("there are two")

  passes(Change(rules, before, after))
}

const euros = `'currency': 'EUR',`
const pounds = `'currency': 'GBP',`
const first = `'order_id': 1,`

test allows {
  euros, first, "", euros                    => true
  euros, first, "", pounds                   => false
  "", first + pounds, euros, ""              => false
  "", first, euros, pounds                   => false
  euros, pounds, "", first                   => false
  euros, first + pounds, "", ""              => true
  euros, `'order_id': 2,`, "", pounds        => true
  euros, `'order_id': '1',`, "", pounds      => true
  `'currency': null,`, first, "", pounds     => true
  `'currency': 'yen',`, first, "", pounds    => true
  euros + `'_invalid': 1`, first, "", pounds => true
}
