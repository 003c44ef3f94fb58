04:00  baguette-3  don't mix yet: pushed back to 04:50
04:00  baguette-1  mix baguette
04:00  baguette-2  mix baguette
04:00  brioche-1   mix brioche
04:30  country-1   mix country
04:50  baguette-3  mix baguette
05:00  baguette-1  load deck top (240°) with cart 1, proofed 60 min
05:05  baguette-2  move to the cooler until 05:25
05:15  brioche-1   load deck low (190°) with cart 2, proofed 75 min
05:25  baguette-1  unload deck top, release cart 1
05:25  baguette-1  done
05:25  baguette-2  load deck top (240°) with cart 1 from the cooler, proofed 70 min
05:45  brioche-1   unload deck low, release cart 2
05:45  brioche-1   done
05:50  baguette-2  unload deck top, release cart 1
05:50  baguette-2  done
05:50  baguette-3  load deck top (240°) with cart 1, proofed 60 min
06:15  baguette-3  unload deck top, release cart 1
06:15  baguette-3  done
06:15  country-1   load deck top (240°) with cart 1, proofed 105 min
07:00  country-1   unload deck top, release cart 1
07:00  country-1   done

5 batches done by 07:00: 1 cooled, 1 pushed back.
