# Embroidery proof approval

An HTTP service that measures embroidery designs stitch by stitch, and takes them through shop checks, the customer's approval and a trial sewing before production.
