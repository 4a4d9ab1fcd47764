.address { display: inline-block; max-width: 100%; overflow: hidden; vertical-align: bottom; font-weight: 600; text-align: start; text-overflow: ellipsis }
