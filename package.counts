@./collector/cell_set
=CellSet_catch_up#2287d2a4 a5694871 65536 b4f180
=CellSet_find_open_word#f5a4a12e d799e0f4 262144 0001801b7485839285000080
=CellSet_grow#1052439c 4d5af2c3 16384 3cfd80725d8028da80725d800001801b7485720985725d76bb3485000080
=CellSet_note_full_word#55b39c6e 8d2be825 262144 0001801b74804a0b80725d71e34e80000080299974000001
=CellSet_summary#7135d214 96230f03 1048576 d078801b748010dd7f00007f00007d
=CellSet_wipe_if_stale#4f6f75e7 a2401b2c 131072 9e658000007f501a7d
=bit#86479c4e ff624b5e 134217728 ad7380
=first_zero#6cfdd9f3 3d142771 8388608 073d80b78280000001
@./collector/ledger
=Ledger_charge#991efea2 79e356d0 4194304 93d980cb1080cb1080baff801b7401a0d001dbd301013f80
=Ledger_debt#cb43f3f1 226fa55c 2097152 abc380000080000064
=Ledger_earn#b166bd70 c209cde6 16384 c96b80
=Ledger_repay#41fb619f 3230e229 2097152 abc3802a3180000001
=Ledger_spend_credit#15accae2 4eff8a73 4194304 abc380223e80000001
@./collector/marking
=Batch_shade#809c76c5 782c4214 1048576 00018010dd8300018010308110dd830001811b748cb6ac8c00018c56cf771b747710dd77988c760001744bca8ca3b887b2bd862e5b760da48600017356b4869e0e77000186000286000186000186000080
=Trace_has_objects_to_scan#aa4ba0a8 107307d8 4194304 1b748010dd7a4e7478000080
=Trace_is_complete#f36fe81e e6f95e71 4194304 3e808010dd59fcdf59000080
=Trace_scan#e88dd81c 15514509 2097152 0001801b74823e8081cb1081585b7b000181f5788110dd7c02fe7c432b70c93b7c00027c00017000017c00027c00017000017ce51d7ccb107cbb347c1b748010dd7fea747c2e5b010da47c00017556b47c9e0e6a00017c00027cbf437ccdcb7c00000100017ebb347f4cc67c0b3c0191e27c7b597c88b6811b748602fe85a15a7ae51d85b17601c93b85000285000101000185000285000101000185cb10857b9a850b3c0191e28505df85bb3485282a8110dd80cb107f10dd8000017b10dd80cb10580001564ef556c7c280432b80c93b5a00028000018000015a00028000018000015a2a0c8010dd7a594e7fcb107a93197a0b3c7a91e25af1a67af0807a0001011b747ac7c27a432b7ac93b0100027a00017a00010100027a00017a0001019e0e7abb347af080800000010001811b7489b1078910dd81cb107e585b7b3e8081585b5985f5811b748602628593a281dafb81000181585b0100018100000142c980
@./collector/pacer
=Pacer_is_due_in_spare_time#441ac089 c2c9dc8b 32768 0002805c4d80000067
=Pacer_longest_runway#99a6b707 f37e4d26 16777216 c42780
=Pacer_note_allocation#d544bafc 818133fc 8388608 8c8980
=Pacer_note_spare_time#de7b48ca 2568a21f 32768 1b7480000179000080
=Pacer_trigger#166b4926 eade4095 8388608 10dd8000017e585b7e0bbc80
=Prices_cost#0f0110fa be2640e9 4194304 84aa80
@./collector/space
=Space_allocate#288eaebc f0ad92c5 8388608 1b748000018056cf511b745110dd01988c0100015110dd80585b751b748000018056cf6d1b746d10dd01988c0100016dabc380000001f84c80121675585b75ea7480dcf46dea7480dcf46dea74802e5b6d0da48000010156b4809e0e750001803e8080ea747d2e5b6c0da47d00010156b47d9e0e7000017d585b7d909d8000017f5c1c80cb108010dd80a7a775585b75585b75000280585b6e03e180000080
=Space_has_room_for#5555ea92 589f6bd6 8388608 57aa80000180000101fcdf80
=Space_mark#84f672f4 11da894a 2097152 75c28093a259cdcb59000001000080
=Space_release_dead_arrays#afad037f aefdf23a 131072 585b801b7485d15a85000169ecaf8500018556cf011b740110dd01988c01000101533e85bb34853a9a7d70f685000080bb3485000062
@./collector/store
=Store_add_box#95513018 ae784153 131072 55ba80
=Store_box_count#eb02193c 00000000 1048576 000080
=Store_boxed_slots#d4e44e28 2d8db06e 131072 af2080e51d7d31db6e000080
=Store_fill_box#494fc6ef bc50b69b 131072 ced880000167000180000080
=Store_owner_of_box#ecf08b12 cbb3154d 1048576 cacd80
=Store_release#48213f9d 353b4a9c 65536 0f848084b980f0808000010110dd80000080000001000001
=Totals_add_object#f029ae69 7f86e35b 16777216 254e80
=object_bytes#1eb59a97 a80fe6de 33554432 be5b80
@./marker
=Cycle_run_slice#d3483058 b182173d 2097152 7e34806f9480000001
=Heap_allocate#90ff719f 8c527eb5 8388608 75c280b9e180585b7d10dd80d15a7da3e87dffa17d000001000001825180000080000001000001
=Heap_debt#f4efa210 52a0584b 131072 10dd802a327f00007d
=Heap_end_cycle_if_marked#ee5c5e21 83e2f42a 2097152 00028000008010dd59cb1059d41259e55259000001000001000001
=Heap_idle#f4161946 ad395471 32768 7c32809ad480585b7e10dd8004ab7e00007d000001
=Heap_is_marking#edff587c 8af4d7c1 4194304 fcdf80
=Heap_pay#eee9f468 0f25303c 4194304 10dd80abc38000007e9a557e325c7e000001000001
=Heap_size#9432a735 00000000 8388608 000080
=Heap_start_cycle#ecd7188d ffb4e985 4194304 3e8080000080d15a58e74b58000001
=Heap_take_reports#013849d1 00000000 2048 000080
