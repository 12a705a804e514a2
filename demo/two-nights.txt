START POST 2026-03-02T01:00:00Z
READ POST 2026-03-02T01:00:00Z 1 2026-03-02T01:01:00Z CARDS
WRITE POST 2026-03-02T01:00:00Z 2 2026-03-02T01:28:00Z LEDGER.TMP
RENAME POST 2026-03-02T01:00:00Z 3 2026-03-02T01:30:00Z LEDGER.TMP LEDGER
END POST 2026-03-02T01:00:00Z 4 2026-03-02T01:31:00Z
START PRINT 2026-03-02T01:25:00Z
READ PRINT 2026-03-02T01:25:00Z 1 2026-03-02T01:32:00Z LEDGER
WRITE PRINT 2026-03-02T01:25:00Z 2 2026-03-02T01:40:00Z REPORT.D0302
END PRINT 2026-03-02T01:25:00Z 3 2026-03-02T01:41:00Z
START EXTRACT 2026-03-02T02:00:00Z
READ EXTRACT 2026-03-02T02:00:00Z 1 2026-03-02T02:01:00Z LEDGER
WRITE EXTRACT 2026-03-02T02:00:00Z 2 2026-03-02T02:10:00Z Y2K
END EXTRACT 2026-03-02T02:00:00Z 3 2026-03-02T02:11:00Z
START FICHE 2026-03-02T03:00:00Z
READ FICHE 2026-03-02T03:00:00Z 1 2026-03-02T03:01:00Z Y2K
WRITE FICHE 2026-03-02T03:00:00Z 2 2026-03-02T03:10:00Z FILM
END FICHE 2026-03-02T03:00:00Z 3 2026-03-02T03:11:00Z
START POST 2026-03-03T01:00:00Z
READ POST 2026-03-03T01:00:00Z 1 2026-03-03T01:01:00Z CARDS
WRITE POST 2026-03-03T01:00:00Z 2 2026-03-03T01:28:00Z LEDGER.TMP
RENAME POST 2026-03-03T01:00:00Z 3 2026-03-03T01:30:00Z LEDGER.TMP LEDGER
END POST 2026-03-03T01:00:00Z 4 2026-03-03T01:31:00Z
START PRINT 2026-03-03T01:25:00Z
READ PRINT 2026-03-03T01:25:00Z 1 2026-03-03T01:32:00Z LEDGER
WRITE PRINT 2026-03-03T01:25:00Z 2 2026-03-03T01:40:00Z REPORT.D0303
END PRINT 2026-03-03T01:25:00Z 3 2026-03-03T01:41:00Z
START EXTRACT 2026-03-03T02:00:00Z
READ EXTRACT 2026-03-03T02:00:00Z 1 2026-03-03T02:01:00Z LEDGER
WRITE EXTRACT 2026-03-03T02:00:00Z 2 2026-03-03T02:10:00Z Y2K
END EXTRACT 2026-03-03T02:00:00Z 3 2026-03-03T02:11:00Z
START FICHE 2026-03-03T03:00:00Z
READ FICHE 2026-03-03T03:00:00Z 1 2026-03-03T03:01:00Z Y2K
WRITE FICHE 2026-03-03T03:00:00Z 2 2026-03-03T03:10:00Z FILM
END FICHE 2026-03-03T03:00:00Z 3 2026-03-03T03:11:00Z
