# An order for Northern Sámi.
&a < á <<< Á
&c < č <<< Č
&d < đ <<< Đ
&n < ŋ <<< Ŋ
&s < š <<< Š
&t < ŧ <<< Ŧ
&z < ž <<< Ž
