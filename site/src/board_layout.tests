import ./sample/carrier { CarrierRule }

fn cord(layout: Layout, one: CarrierRule, other: CarrierRule) -> Text {
  Board(carrier.rulebook(), layout).cord(one.in_book(), other.in_book())
}

expect cord(:facing, :overseas_spike, :spend_jump) == "M 0 1.5 C 50 1.5 50 23.5 100 23.5"
expect cord(:facing, :swap_then_code, :password_reset) == "M 100 1.5 C 57 1.5 57 7.5 100 7.5"
expect cord(:stacked, :swap_then_code, :id_mismatch) == "M 0 25.5 C 70 25.5 70 37.5 0 37.5"
