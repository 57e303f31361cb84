# Factory Firmware Allowance

An HTTP service that counts licensed sensor modules across contract factories. SPEC.md describes it.
