# Customs Duty Quote

A UDP server that estimates the duty on goods leaving a Dubai free zone, from a tariff that the desk supplies.
