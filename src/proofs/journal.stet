// Why the two sides keep their order until the first skip.
part of journal

proof fn keeps_its_side(script: Script, side: Comparison, n: Int, last: Int) {
  require script.stop.comparison is :equal, side is :less | :greater, 0 <= n <= last
  require every k in 0..last { goes_on(script, k) }
  require skips_through(script, last) == 0, meets(script, side, last)
  claim meets(script, side, n)

  if n < last { keeps_its_side(script, side, n, last - 1) }
}
