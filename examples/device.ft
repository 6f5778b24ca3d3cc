# A made-up device of 609 faults, whose 12 hazards share six rails and three clocks.

outcome harm = any {
 h0 = all "Hazard 0" { init0 = any { i0_0 = fault "Initiator 0" @ 1e-3 i0_1 = fault "Initiator 1" @ 2e-5 i0_2 = fault "Initiator 2" @ 3e-5 i0_3 = fault "Initiator 3" @ 5e-4 i0_4 = fault "Initiator 4" @ 1e-4 i0_5 = fault "Initiator 5" @ 7e-6 } c0_0 = new ch(rail4, clk0) c0_1 = new ch(rail2, clk0) }
 h1 = all "Hazard 1" { init1 = any { i1_0 = fault "Initiator 0" @ 9e-5 i1_1 = fault "Initiator 1" @ 9e-6 i1_2 = fault "Initiator 2" @ 9e-5 i1_3 = fault "Initiator 3" @ 1e-3 i1_4 = fault "Initiator 4" @ 6e-6 i1_5 = fault "Initiator 5" @ 6e-6 } c1_0 = new ch(rail3, clk1) c1_1 = new ch(rail5, clk1) }
 h2 = all "Hazard 2" { init2 = any { i2_0 = fault "Initiator 0" @ 7e-4 i2_1 = fault "Initiator 1" @ 9e-4 i2_2 = fault "Initiator 2" @ 4e-4 i2_3 = fault "Initiator 3" @ 1e-4 i2_4 = fault "Initiator 4" @ 6e-4 i2_5 = fault "Initiator 5" @ 3e-5 } c2_0 = new ch(rail0, clk1) c2_1 = new ch(rail0, clk1) }
 h3 = all "Hazard 3" { init3 = any { i3_0 = fault "Initiator 0" @ 9e-4 i3_1 = fault "Initiator 1" @ 8e-6 i3_2 = fault "Initiator 2" @ 9e-5 i3_3 = fault "Initiator 3" @ 6e-5 i3_4 = fault "Initiator 4" @ 8e-4 i3_5 = fault "Initiator 5" @ 7e-6 } c3_0 = new ch(rail4, clk0) c3_1 = new ch(rail5, clk1) }
 h4 = all "Hazard 4" { init4 = any { i4_0 = fault "Initiator 0" @ 9e-4 i4_1 = fault "Initiator 1" @ 8e-5 i4_2 = fault "Initiator 2" @ 8e-5 i4_3 = fault "Initiator 3" @ 8e-6 i4_4 = fault "Initiator 4" @ 6e-6 i4_5 = fault "Initiator 5" @ 8e-4 } c4_0 = new ch(rail5, clk0) c4_1 = new ch(rail4, clk0) }
 h5 = all "Hazard 5" { init5 = any { i5_0 = fault "Initiator 0" @ 6e-4 i5_1 = fault "Initiator 1" @ 5e-6 i5_2 = fault "Initiator 2" @ 5e-5 i5_3 = fault "Initiator 3" @ 9e-6 i5_4 = fault "Initiator 4" @ 5e-4 i5_5 = fault "Initiator 5" @ 8e-5 } c5_0 = new ch(rail0, clk0) c5_1 = new ch(rail0, clk2) }
 h6 = all "Hazard 6" { init6 = any { i6_0 = fault "Initiator 0" @ 2e-5 i6_1 = fault "Initiator 1" @ 1e-4 i6_2 = fault "Initiator 2" @ 2e-3 i6_3 = fault "Initiator 3" @ 1e-5 i6_4 = fault "Initiator 4" @ 4e-3 i6_5 = fault "Initiator 5" @ 9e-4 } c6_0 = new ch(rail0, clk1) c6_1 = new ch(rail5, clk0) c6_2 = new ch(rail3, clk2) }
 h7 = all "Hazard 7" { init7 = any { i7_0 = fault "Initiator 0" @ 5e-4 i7_1 = fault "Initiator 1" @ 4e-3 i7_2 = fault "Initiator 2" @ 7e-3 i7_3 = fault "Initiator 3" @ 1e-5 i7_4 = fault "Initiator 4" @ 6e-4 i7_5 = fault "Initiator 5" @ 4e-3 } c7_0 = new ch(rail4, clk0) c7_1 = new ch(rail3, clk1) }
 h8 = all "Hazard 8" { init8 = any { i8_0 = fault "Initiator 0" @ 2e-3 i8_1 = fault "Initiator 1" @ 2e-3 i8_2 = fault "Initiator 2" @ 1e-3 i8_3 = fault "Initiator 3" @ 6e-5 i8_4 = fault "Initiator 4" @ 3e-4 i8_5 = fault "Initiator 5" @ 3e-3 } c8_0 = new ch(rail1, clk1) c8_1 = new ch(rail1, clk2) c8_2 = new ch(rail1, clk1) }
 h9 = all "Hazard 9" { init9 = any { i9_0 = fault "Initiator 0" @ 7e-3 i9_1 = fault "Initiator 1" @ 4e-4 i9_2 = fault "Initiator 2" @ 1e-3 i9_3 = fault "Initiator 3" @ 6e-3 i9_4 = fault "Initiator 4" @ 5e-5 i9_5 = fault "Initiator 5" @ 8e-3 } c9_0 = new ch(rail0, clk1) c9_1 = new ch(rail4, clk2) }
 h10 = all "Hazard 10" { init10 = any { i10_0 = fault "Initiator 0" @ 5e-6 i10_1 = fault "Initiator 1" @ 9e-3 i10_2 = fault "Initiator 2" @ 5e-6 i10_3 = fault "Initiator 3" @ 3e-6 i10_4 = fault "Initiator 4" @ 4e-3 i10_5 = fault "Initiator 5" @ 6e-3 } c10_0 = new ch(rail1, clk2) c10_1 = new ch(rail5, clk1) }
 h11 = all "Hazard 11" { init11 = any { i11_0 = fault "Initiator 0" @ 1e-6 i11_1 = fault "Initiator 1" @ 3e-6 i11_2 = fault "Initiator 2" @ 8e-5 i11_3 = fault "Initiator 3" @ 3e-5 i11_4 = fault "Initiator 4" @ 5e-5 i11_5 = fault "Initiator 5" @ 7e-3 } c11_0 = new ch(rail5, clk1) c11_1 = new ch(rail5, clk2) }
}
part ch(pwr, clk) = any { pwr clk f0 = fault "Mode 0" @ 9e-4 f1 = fault "Mode 1" @ 1e-5 f2 = fault "Mode 2" @ 1e-4 f3 = fault "Mode 3" @ 3e-4 f4 = fault "Mode 4" @ 2e-6 f5 = fault "Mode 5" @ 4e-3 f6 = fault "Mode 6" @ 4e-4 f7 = fault "Mode 7" @ 8e-3 f8 = fault "Mode 8" @ 5e-3 f9 = fault "Mode 9" @ 4e-5 f10 = fault "Mode 10" @ 5e-6 f11 = fault "Mode 11" @ 5e-3 f12 = fault "Mode 12" @ 3e-3 f13 = fault "Mode 13" @ 7e-6 f14 = fault "Mode 14" @ 3e-3 f15 = fault "Mode 15" @ 9e-3 f16 = fault "Mode 16" @ 4e-3 f17 = fault "Mode 17" @ 2e-3 f18 = fault "Mode 18" @ 3e-4 f19 = fault "Mode 19" @ 2e-4 }
rail0 = any { reg0 = fault @ 1e-6 cap0 = fault @ 8e-5 mains }
rail1 = any { reg1 = fault @ 9e-6 cap1 = fault @ 4e-4 mains }
rail2 = any { reg2 = fault @ 7e-6 cap2 = fault @ 9e-3 mains }
rail3 = any { reg3 = fault @ 1e-6 cap3 = fault @ 9e-4 mains }
rail4 = any { reg4 = fault @ 2e-6 cap4 = fault @ 6e-3 mains }
rail5 = any { reg5 = fault @ 9e-3 cap5 = fault @ 6e-5 mains }
mains = all { ac = fault @ 6e-5, batt = fault @ 1e-6 }
clk0 = fault @ 2e-3
clk1 = fault @ 5e-4
clk2 = fault @ 1e-6
