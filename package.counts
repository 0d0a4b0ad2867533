@./collector/cell_set
=CellSet_catch_up#2287d2a4 a5694871 262144 b4f180
=CellSet_grow#1052439c 130c9fd3 16384 3cfd80725d8028da80725d802a3280
=CellSet_wipe_if_stale#4f6f75e7 a04d7a14 524288 9e658000007e39307e
@./collector/full_words
=FullWords_add#fa574a97 5cb76e2d 1048576 0001801b74804a0b80725d6d78a580299974000080000001
=FullWords_first_open#d678313f d799e0f4 1048576 0001801b7485839285000080
=FullWords_make_room#a52e620e 749b8cd8 16384 0001801b7485720985725d76bb3485000080
=bit#801f9052 ff624b5e 536870912 ad7380
=current_bits#5991caff a674b031 8388608 cb10801b748010dd7f00007f00007d
=first_zero#031eb950 3d142771 33554432 073d80b78280000001
@./collector/ledger
=Ledger_charge#991efea2 79e356d0 16777216 93d980cb1080cb1080baff801b7401a0d001dbd301013f80
=Ledger_debt#cb43f3f1 226fa55c 8388608 abc380000080000060
=Ledger_earn#b166bd70 c209cde6 65536 c96b80
=Ledger_repay#41fb619f 3230e229 8388608 abc3802a3180000001
=Ledger_spend_credit#15accae2 4eff8a73 16777216 abc380223e80000001
@./collector/line
=Line_leave#90dba12a 22515b8b 33554432 abc380585b01000080
=Line_wait_of#ba101d34 ff1d63da 33554432 abc380000101000180000080
@./collector/marking
=Batch_shade#809c76c5 34311106 4194304 0001801b7482a83b811b748c055e8c00018c1b7477a2ac7700017500017437f18c000181a3b887f41c862e5b7619e38600017256b4869e0e73000186000286000186000186000181000080
=Trace_has_objects_to_scan#aa4ba0a8 107307d8 33554432 1b748010dd7b4e7479000080
=Trace_is_complete#f36fe81e e6f95e71 16777216 3e808010dd59fcdf59000080
=Trace_scan#e88dd81c 520bc3c5 8388608 0001801b74823e8081cb1081585b7b000181f5788110dd7d6be37d000001e51d7d909d7d000001e51d7dd8a301000001c93b01d8a37d000001a4e57dcb107d909d7d000001e51d7dd8a301000001c93b01d8a37d000001a4e57d00017d1b748110dd80ea747d2e5b5919e37d00017656b47d9e0e6500017d00027dbf437dcdcb7d00000100017fbb348018377d000001e51d7dd8a301000001b1760191e27d1fb47d88b6811b74856be385000001e51d85a15a7a909d85000001e51d85d8a301000001c93b01d8a385000001a4e585cb1085545885000001e51d85d8a301000001b1760191e28505df85bb3485282a8110dd80cb107e10dd8000017b10dd80cb10560001554ef554744180000001e51d80d8a380000001c93b80d8a35a000001a4e55aa9b680000001e51d80d8a380000001c93b80d8a35a000001a4e55a1b748010dd7a00017f74417a000001e51d7ad8a37a000001c93b7ad8a35a000001a4e55a909d7a000001e51d7ad8a37a000001b1767a91e25af1a67af0807a0001011b747a74417a000001e51d7ad8a37a000001c93b7ad8a301000001a4e5019e0e7abb347af080800001811b7489b1078910dd81cb107f585b7c3e8081585b5985f5811b748502628593a281dafb81000181585b0100018100000142c980
@./collector/pacer
=Pacer_is_due_in_spare_time#441ac089 5ae72237 131072 10dd807ef08010dd7e7d977e00017e000080
=Pacer_longest_runway#99a6b707 f37e4d26 33554432 c42780
=Pacer_note_allocation#d544bafc 818133fc 33554432 8c8980
=Pacer_note_spare_time#de7b48ca 2568a21f 131072 1b7480000179000080
=Pacer_trigger#166b4926 eade4095 33554432 10dd80000180585b7b0bbc80
=Prices_cost#0f0110fa be2640e9 16777216 84aa80
@./collector/space
=Space_allocate#288eaebc 720d7161 33554432 1b74800001801b7401a2ac0100010100010110dd80585b771b74800001801b7469a2ac01000101000169abc380000001f84c8093a275a80175cb1064585b75000175000001909d8000017b909d80000001313880cb108010dd80000275585b75228775000280585b7203e180ea7480dcf469ea7480dcf469ea74802e5b6919e38000010156b4809e0e770001803e8080ea747d2e5b6b19e37d00010156b47d9e0e6d00017d585b7d000080
=Space_has_room_for#5555ea92 589f6bd6 33554432 57aa80000180000101fcdf80
=Space_mark#84f672f4 11da894a 8388608 75c28093a259cdcb59000001000080
=Space_release_dead_arrays#afad037f b147bbde 524288 585b801b74851b748529df85000285585b6670f6855e74850001851b745ea2ac5e00015e000101533e853a9a7e70f685000080bb348400000100005e
@./collector/store
=Store_add_box#95513018 da0fde19 524288 e2e280
=Store_box_count#eb02193c 00000000 4194304 000080
=Store_boxed_slots#d4e44e28 02492238 524288 af2080909d7f000001e51d7fd8a3720000013f5272000080
=Store_fill_box#494fc6ef ab077a54 524288 427980000001ea0780000169000180000080
=Store_owner_of_box#ecf08b12 cbb3154d 4194304 cacd80
=Store_release#48213f9d 353b4a9c 524288 0f848084b980f0808000010110dd80000080000001000001
=Totals_add_object#f029ae69 7f86e35b 134217728 254e80
=object_bytes#1eb59a97 a80fe6de 134217728 be5b80
@./marker
=Heap_allocate#90ff719f bbcfe4df 33554432 825180a3b801585b013e80803e8080585b80abc3010001018251802a3280000001000001000001
=Heap_charge#757ee249 79f43e92 33554432 030d80585b7d10dd80d15a7da3e87d6f947d00000100000100007e
=Heap_debt#f4efa210 52a0584b 1048576 10dd802a327e00007e
=Heap_fits#d095b5ce 0e9031d7 33554432 10dd80de3901000080
=Heap_idle#f4161946 77481899 131072 7c32809ad480585b7e3e80802a327e00007e000001
=Heap_is_marking#edff587c 8af4d7c1 16777216 fcdf80
=Heap_pay#eee9f468 7961dd5f 16777216 10dd80abc38000007d9a557f6f947f000001000001
=Heap_run_slice#83bda1e1 aedd33a5 8388608 10dd807e3480053980585b72400e80585b0100028010dd59605759000101000080000001000001000001
=Heap_size#9432a735 00000000 33554432 000080
=Heap_start_cycle#ecd7188d ffb4e985 16777216 3e8080000080d15a58e74b58000001
=Heap_take_reports#013849d1 00000000 16384 000080
