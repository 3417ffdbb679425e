MC-200 trace, firmware 4.2.1
[0x3A00] adc_isr: ENTER
[0x3DC7] adc_isr: EXIT
[0x3FDC] current_loop: ENTER
[0x4D18] current_loop: EXIT
[0x4D18] telemetry: ENTER
[0x5170] speed_loop: ENTER
[0x5D28] adc_isr: ENTER
[0x622F] adc_isr: EXIT
[0x6304] can_rx_isr: ENTER
[0x66B0] can_rx_isr: EXIT
[0x6EFE] speed_loop: BLOCK
[0x8050] adc_isr: ENTER
[0x8430] adc_isr: EXIT
[0x8430] speed_loop: WAKE
[0x862C] current_loop: ENTER
[0x9408] current_loop: EXIT
[0x9E3C] can_rx_isr: ENTER
[0xA149] can_rx_isr: EXIT
[0xA378] adc_isr: ENTER
[0xA8E2] adc_isr: EXIT
[0xAAC8] speed_loop: EXIT
[0xADB0] telemetry: BLOCK
[0xC6A0] adc_isr: ENTER
[0xCBCE] adc_isr: EXIT
[0xCBCE] telemetry: WAKE
[0xCC7C] current_loop: ENTER
[0xCFF5] can_rx_isr: ENTER
[0xD2F7] can_rx_isr: EXIT
[0xE313] current_loop: EXIT
[0xE9C8] adc_isr: ENTER
[0xEDBC] adc_isr: EXIT
[0xF73F] telemetry: EXIT
[0xFD50] speed_loop: ENTER
[0x0CF0] adc_isr: ENTER
[0x123D] adc_isr: EXIT
[0x12CC] current_loop: ENTER
[0x1FE2] current_loop: EXIT
[0x2738] speed_loop: BLOCK
[0x2C30] telemetry: ENTER
[0x3018] adc_isr: ENTER
[0x33BC] adc_isr: EXIT
[0x393A] speed_loop: WAKE
[0x3AA2] can_rx_isr: ENTER
[0x3D71] can_rx_isr: EXIT
[0x4CB7] speed_loop: EXIT
[0x5340] adc_isr: ENTER
[0x58AE] adc_isr: EXIT
[0x591C] current_loop: ENTER
[0x6D39] current_loop: EXIT
[0x7668] adc_isr: ENTER
[0x7AEC] adc_isr: EXIT
[0x7CE0] telemetry: BLOCK
[0x8A7F] can_rx_isr: ENTER
[0x8EE3] can_rx_isr: EXIT
[0x9990] adc_isr: ENTER
[0x9E23] adc_isr: EXIT
[0x9F6C] current_loop: ENTER
*** overflow, 8 events lost ***
[0xDFE0] adc_isr: ENTER
[0xE3D1] adc_isr: EXIT
[0xE57D] speed_loop: WAKE
[0xE5BC] current_loop: ENTER
[0xF95F] current_loop: EXIT
[0x0308] adc_isr: ENTER
[0x065B] adc_isr: EXIT
[0x09D0] speed_loop: EXIT
[0x13C2] telemetry: EXIT
[0x1690] telemetry: ENTER
[0x1883] can_rx_isr: ENTER
[0x1C0F] can_rx_isr: EXIT
[0x2630] adc_isr: ENTER
[0x2A38] adc_isr: EXIT
[0x2C0C] current_loop: ENTER
[0x4159] current_loop: EXIT
[0x4721] telemetry: BLOCK
[0x4958] adc_isr: ENTER
[0x4D07] adc_isr: EXIT
[0x5510] speed_loop: ENTER
[0x6A0D] speed_loop: BLOCK
[0x6C80] adc_isr: ENTER
[0x6D62] can_rx_isr: ENTER
[0x7176] can_rx_isr: EXIT
[0x7474] adc_isr: EXIT
[0x7474] current_loop: ENTER
[0x83A6] current_loop: EXIT
[0x83A6] speed_loop: WAKE
[0x8FA8] adc_isr: ENTER
[0x9432] adc_isr: EXIT
[0x9732] speed_loop: EXIT
[0x9732] telemetry: WAKE
[0xAA9F] telemetry: EXIT
[0xB2D0] adc_isr: ENTER
[0xB396] can_rx_isr: ENTER
[0xB657] can_rx_isr: EXIT
[0xBAED] adc_isr: EXIT
[0xBAED] current_loop: ENTER
[0xC94B] current_loop: EXIT
[0xD5F8] adc_isr: ENTER
[0xDAFF] adc_isr: EXIT
[0xE4E2] can_rx_isr: ENTER
[0xE7FA] can_rx_isr: EXIT
