# Notes

## Open questions
- **What are a printer's "paper and color needs"?** The service never sees a job, so it takes them
  to be all that the printer can do. A neighbor needs every one of its paper sizes, and color if it
  has color.
- **May a promised spare go to a printer that turns out to be more urgent?** Not today, since someone
  may already be carrying it. The other printer gets an order, and is steered meanwhile.
- **Should a cupboard be restocked for its own sake?** Not today. Orders are only drafted for
  printers that are running low.

## Rules that must always hold
1. One spare cartridge is never promised to two printers.
2. A printer is only promised a spare that fits it, from its own building's cupboard.
3. Repeated low readings never create duplicate orders.
4. A counter reset never produces negative usage.
5. Work is redirected only to a working printer that supports the same paper and color needs.
6. One stray toner reading is never taken for a cartridge change.
7. Confirming a delivery twice never puts two cartridges in the cupboard.
