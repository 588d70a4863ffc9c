# Broken Links Worth Fixing

An HTTP service that totals a website's failed requests, and proposes the few redirect rules that would rescue the most visits.
