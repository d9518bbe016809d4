// Gives each handler its own machine code. There's an arm for each one that `kinds_of` knows.

import ./op { Handler, Op }

// Where a run is. `fuel` is the number of instructions that it has left.
pub data Cursor { pc: Size, fuel: Int, pauses: Int = 1 }

// Runs ops until it comes to a stop, or there's no room for a pair in the fuel or the code. Passing
// `run` a literal has each copy of it compiled for one handler, with a jump of its own to the next.
pub inline fn dispatch<E>(ops: [Op], edit at: Cursor, run: fn(Handler, edit Cursor) fails E)
    fails E {
  last = ops.size - 1
  while at.fuel >= 2 and at.pc < last {
    match ops[at.pc].handler {
      0 => run(0, edit at)
      1 => run(1, edit at)
      2 => run(2, edit at)
      3 => run(3, edit at)
      4 => run(4, edit at)
      5 => run(5, edit at)
      6 => run(6, edit at)
      7 => run(7, edit at)
      8 => run(8, edit at)
      9 => run(9, edit at)
      10 => run(10, edit at)
      11 => run(11, edit at)
      12 => run(12, edit at)
      13 => run(13, edit at)
      14 => run(14, edit at)
      15 => run(15, edit at)
      16 => run(16, edit at)
      17 => run(17, edit at)
      18 => run(18, edit at)
      19 => run(19, edit at)
      20 => run(20, edit at)
      21 => run(21, edit at)
      22 => run(22, edit at)
      23 => run(23, edit at)
      24 => run(24, edit at)
      25 => run(25, edit at)
      26 => run(26, edit at)
      27 => run(27, edit at)
      28 => run(28, edit at)
      29 => run(29, edit at)
      30 => run(30, edit at)
      31 => run(31, edit at)
      32 => run(32, edit at)
      33 => run(33, edit at)
      34 => run(34, edit at)
      35 => run(35, edit at)
      36 => run(36, edit at)
      37 => run(37, edit at)
      38 => run(38, edit at)
      39 => run(39, edit at)
      40 => run(40, edit at)
      41 => run(41, edit at)
      42 => run(42, edit at)
      43 => run(43, edit at)
      44 => run(44, edit at)
      45 => run(45, edit at)
      46 => run(46, edit at)
      47 => run(47, edit at)
      48 => run(48, edit at)
      49 => run(49, edit at)
      50 => run(50, edit at)
      51 => run(51, edit at)
      52 => run(52, edit at)
      53 => run(53, edit at)
      54 => run(54, edit at)
      55 => run(55, edit at)
      56 => run(56, edit at)
      57 => run(57, edit at)
      58 => run(58, edit at)
      59 => run(59, edit at)
      60 => run(60, edit at)
      61 => run(61, edit at)
      62 => run(62, edit at)
      63 => run(63, edit at)
      64 => run(64, edit at)
      65 => run(65, edit at)
      66 => run(66, edit at)
      67 => run(67, edit at)
      68 => run(68, edit at)
      69 => run(69, edit at)
      70 => run(70, edit at)
      71 => run(71, edit at)
      72 => run(72, edit at)
      73 => run(73, edit at)
      74 => run(74, edit at)
      75 => run(75, edit at)
      76 => run(76, edit at)
      77 => run(77, edit at)
      78 => run(78, edit at)
      79 => run(79, edit at)
      80 => run(80, edit at)
      81 => run(81, edit at)
      82 => run(82, edit at)
      83 => run(83, edit at)
      84 => run(84, edit at)
      85 => run(85, edit at)
      86 => run(86, edit at)
      87 => run(87, edit at)
      88 => run(88, edit at)
      89 => run(89, edit at)
      90 => run(90, edit at)
      91 => run(91, edit at)
      92 => run(92, edit at)
      93 => run(93, edit at)
      94 => run(94, edit at)
      95 => run(95, edit at)
      96 => run(96, edit at)
      97 => run(97, edit at)
      98 => run(98, edit at)
      99 => run(99, edit at)
      100 => run(100, edit at)
      101 => run(101, edit at)
      102 => run(102, edit at)
      103 => run(103, edit at)
      104 => run(104, edit at)
      105 => run(105, edit at)
      106 => run(106, edit at)
      107 => run(107, edit at)
      108 => run(108, edit at)
      109 => run(109, edit at)
      110 => run(110, edit at)
      111 => run(111, edit at)
      112 => run(112, edit at)
      113 => run(113, edit at)
      114 => run(114, edit at)
      115 => run(115, edit at)
      116 => run(116, edit at)
      117 => run(117, edit at)
      118 => run(118, edit at)
      119 => run(119, edit at)
      120 => run(120, edit at)
      121 => run(121, edit at)
      else => return
    }
  }
}
