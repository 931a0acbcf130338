.size { white-space: nowrap }
