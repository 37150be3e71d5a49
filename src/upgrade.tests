// A database that the release of 2027-01-07 wrote, and the replies that it gave. These were taken
// from that build, so don't regenerate them from a later one.
import sql
import server/scenarios { Reply, anonymous }
import server/test_db
import ./database
import ./main
import ./scenes { coordinator, upload, with_token }

with scenarios

const anns_token = "aac3a01f190696ad8a497628add65065"
const bos_token = "577e30c1553e9a5d8d252815d078e9f1"

// What `six_requests` left. Only the tokens' and the keys' expiries are changed, since a scene is
// played on a later day.
const saved: Sql = """
  insert into applicant (email, token_hash, token_expires_at) values
    ('ann@example.com',
      decode('ebe408c43fac1367d4cb5afab3cfefc4262481e4dffe950829f384e3e8ec9a04', 'hex'),
      '2027-03-31Z'),
    ('bo@example.com',
      decode('58adfcdeadf4f1a49ac7cc82951e4e35e7d00905dfbc47fd10462b803d3464c8', 'hex'),
      '2027-03-31Z');
  insert into application (applicant_id, callsign, town, town_key, latitude, longitude,
      antenna_height_m, band, applied_at, outcome, blockers, decided_by, decided_at, corrected_by,
      corrected_at)
    values
      (1, 'W1AA', 'Newington', 'newington', 41.05, -72, 30, '10m', '2027-01-07 18:34:43.438487Z',
        null, '[]', 'pat', '2027-01-07 18:34:43.448693Z', 'pat', '2027-01-07 18:34:43.498871Z'),
      (2, 'W1BB', 'Newington', 'newington', 41.1, -72, 30, '10m', '2027-01-07 18:34:43.481283Z',
        'rejected', '[
          \{"id": 1, "channel": 1, "callsign": "W1AA", "output_khz": 29620, "distance_km": 11.1},
          \{"club": "north", "callsign": "VE2AA", "output_khz": 29660, "distance_km": 22.2},
          \{"club": "north", "callsign": "VE2BB", "output_khz": 29620, "distance_km": 111.1}]',
        'pat', '2027-01-07 18:34:43.488541Z', null, null);
  insert into assignment values (1, '10m', 'W1AA', 148851826, -458118814, 416661230, 1, 29620,
    29520, 'active', '2028-01-07 18:34:43.448693Z');
  insert into neighbour_club values ('north', 2, 'pat', '2027-01-07 18:34:43.471364Z');
  insert into neighbour values
    ('north', 0, 'VE2AA', 148286976, -456380384, 418751055, 29660),
    ('north', 1, 'VE2BB', 146460442, -450758890, 425385177, 29620)
  """

// The server library keeps each reply encrypted under its request and key.
const saved_replies: Sql = """
  insert into acted_once (who, rank, status, key, sum, response, at, until_ms)
    select who, rank, status, chr(10) || chr(10) || key, decode(sum, 'base64'),
      decode(response, 'base64'), '2027-03-01 08:00Z', 1803974400000
    from (values
      ('1', 0, 201, 'a1f06ca5404b3733e698c013d1b207976555f92e9bf60275e5c21cd08a6bc3b4',
        'u6mRneROZJamXJ3JuvdJgegWw4uNZ4Gzr7/bcpAJoao=', '
        a2VwdDEkGsCzKtu5VzyD2LUDqH2rP1gFFCoir3hN1fbeEnRf5VIbO9lv0enAa7bUOkLM6Nf2kPw+fnY9fJTJU1A2ao
        Pd9MinsfpEpGeb9S6KGP/DDQzp2lS/475JsrYITSHUu8C6Onb866Ue98OX0QFhmMy04OlClhw7s6VYDUqEsIccUEZ6
        wfa9OCgM93iXlzm9YZZVXufNbcAphX5Huoprhsvi/YwLBbqsXzcCvAt3Q+NWfaGeLJImobnekSsG/d3cGuslFPopyr
        AxUGpNu6h30HAk8YdtVYTLs0IfVMJ423UXG5fwfqgS/0de0tYXTrBSkg9JN5e7UfDQ2fUONv+9AAmlf5Fym/q17PeW
        fQCRQOsbFOnM1KtHXQ3AOn/YTPZF9M8MDUOEYrAdoqL5mGLbqfCBIaIkGqIEbJ2R37a0gA7k2ZFuFHmtCNWXqk1Kve
        BA6E8pGA9s'),
      ('coordinator:pat', 1, 200, '41991a145b521cfb39d8e85f4fc5587dd9ad55c58608b3a82cc1e739145e80e3',
        'AsHsDHcSXRVCCEesUX5lo8bM2dC4+4x0TQM3yOSbeXI=', '
        a2VwdDG56EPloRVwz7W2kN09xFjxgIgHNTWItABrdG+E8bx4g27gTSkyYUlpiUj469C/vMdweH6dF9kr4QopYP7jtw
        CJ5ttK6kRTILjEm4CIdmb65IpQlls+ThsgN6zF1Pq+yp8PzK7g8YGzCuNeGvOCs8pIK/kKNaEZfBuvrv4Xgxkm/AgE
        L6Z14q2ZuCGO3VSoG+DzD6phABirZU7bqZrYq/dQJadCt1hNLZ9I9HuKzE5k/9HLZApZdkZ/w8kq+SdfxdfGnHoaMd
        SsEEFNDalouTZOrb5cIYHJsNE4hce57GkhQoIF1L2LS6aMvO9y5dRLdEmwmHfQRXKPqtWQ2e5py+/r9R8UlfIV/nIo
        KNyflB7bwjjvluRtU/FWRF9qqjxRHjl04kIqBd1uetKx5Xq9UO77t+H+zlNPcHt3deKejgLZ4SAirArM12GOdDpHt3
        2t1U9oBwB2MKlsiLKoOOxcSm/QApP9plKN1rauGrIjPyv51vuLXsrVejuty8gynHKiA9s7IsLg1NcyQmT2n17zTK01
        fKz+tBu0ZoOr7lkqZ5cShJExdYcR68ovKbOxT2sT2Mz4o1UojkHofEeF8u61+dfaLJQymTkV067yInvyjmqnA7Zy+8
        AhXKs7cK1zMl1fKpXOekTcK4uZoYk51Fp0hho='),
      ('coordinator:pat', 1, 200, 'd8ecc19b43686321fc3f969dbc9d8b299a7095c00ef373bd1d30f447856b28e3',
        '9aSURDOYr+ef0lO9fMadCgEeyLv99am/799sj8sWnDc=', '
        a2VwdDEUe5K3mqNJOzEyT2RW3hp6QXqxu9dRUxRe8K0KH7MpWNBdsYpPUZ7vH466Jx0C+9BZptd+3+8gkWQwS34OLx
        pcHRos11LEUnj4Ae6W+hzRkRVECgoh8+7T+a0wwoePw3mi/E+xaRnbXhKYAYbP0ShL7k2bK1nsi3oqtLht9bZsZ4C8
        yOS4Rw/QrvvZVmrbYCcgOeEmdqulfGsx9QIsuPGIXc4SSUqaqoFUnfaGaTpXLoPa/1X8A7AS2zRE3CMEFAg2ycSJmV
        AGOuKe6mU+MMhTlnoDvcAZ4/DJpKy/yfTmyikQao9hUQ=='),
      ('2', 0, 201, 'f176edd6dddc4e72a120ee7bca0d20537ccd4ec38c945dfbb46a1fa2417ee401',
        '8emFLkKGRFuYFv+i2oT7onzhizketVIKhJLoh5AQvNI=', '
        a2VwdDFaRy+JL04YdJN44RdgbwcuAsaomZ4sMRhrRP70QrpK2ZPgIN5d9Z3/iN8HNTDALxngo8SlG8KnS25wnPmo4X
        BsjZyUF36J0fJKTDTlPOAA9LRQxJdxzY3nssdbl8J8YRr6TxY8fCo3TgC699Nz77zLRPkF/jwv4sbN9vYLb31cOvKZ
        n53eYZKK69+6w+7lzlfnAqnSL3D7qzVblAyfaev6eDf339H95tHR9QtyBZMnJegA/Lvq44b8+o29Ir+oQah7eCMHpn
        IM4KoC6ocVEeKtJVj7z2+yNk56keZGJ09zHFnmVOb/r9upiP7Q2crDHycjTIcPkkxqA3K8vZ9h2qfnoBU3E656mSQ+
        BjK0BuViEr7X+JgjWibp9QQREqJ950paQDwQXqpjPRckoaDo+dJY6s7gEUUijL+Fh1jJFHXouqRbgtPwWHJq0/PGDS
        R+Fpzwf5pxoQ=='),
      ('coordinator:pat', 1, 200, '37b3d917b33adc482b9f4909875d8121d51578f85970695606ea536f7d7637cb',
        'yoVdEFFy+LzXpIBqmwPZ/pfONML70rj0kNQyTYY/jwg=', '
        a2VwdDELhlbb7OUEuWsznq7hWgZENnuOS6RzuGipbH6vg1LQhpAUfopejgunnqqbRNp6tSZYpH18SxfO7hcoAuclpH
        wpAFZbCkj71a9BGPq697uvd2P3ZiN9sLi8CKxe0Vx23xn8naGtA3CcPQRsuovmRsN8Li7vPi8/Df4wPE8tRb9xFO7q
        1o9yvLFJEmyJWDcSRwWHP+DxCXfZhGowp8FUjJR0IsCMY8kmCHG4eKHvLgYpdfM9pMkXh1twmLxQ/muozaPLpjRybE
        HqErzETAVSwUcgi+xhbP9cw6qIZ7ukZnwaLDOHyttBafmSaILSBZM3JYSF3iTZHxbDDLEX0DgzPHH/ncSHI+j1o8v7
        708iUR4NjDuY5/zTgkCnEHf55SrkHmptwsqko+qSc4L5/45/LBt2U36NemQCJKnCN/80ZiVxLE1lAedQrgTTE+hC38
        solbRUasAv9gdJp4CSjzGMeNHE2v4eBwu8wC6vJ9wbeXpANLam8cQVJQ49zNmwzC3tLe0Klcc2VdJAoGHczyRMq0RT
        rfVyYKzuojoePsUYHaX0HUsP02DDpu8RrEQeqpWrjq4DIudKS6zGUikE9HqCmSVSp0BgWCbZbXgQrDkONIvJSMlv4r
        qVGPiD+jLjqWCDb7S6ORfYQSPXZJu1tfhMrXm/lwImAsjiVYZ4uFRqmqYCgoYEZEFS8C5VhCJ+2yTmfHNH9HA2uvNo
        KCOA+BPa4V9lmRQSmwxxAmJQx/HLx5RA0mY71SBmYNCN7xXWnTANoKAJkkW8p/GLkzsl+pXf/6KgDM/d5dy/ZW+Pc3
        gcriWulP/HNxSjVCcbqs2L8kQJk8zMjoohPNQQ'),
      ('coordinator:pat', 1, 200, '15c68e12ddf2ec411594e7d670f6e50c31428f037c2a6d490bccca6c9493802c',
        'OaM0zXek58AbN4VFmzRN15gJhQYjZ23eCqLSx14/7JI=', '
        a2VwdDG5i2RmZAab04mrHE3Y9dV9gFuKylwtDSPXQLK0V8bY2krkczu4+u1rPbYj+O3csgzkFJBRPKmz+NxXiHqysQ
        m9XyMDBUodVBX1INq5BATzZKKtrCbSHh4yrdCVKpycVLuxhWc56YreONT8xVmNl/QWGOtZZw5B7NyPCZx4F9ICGEGy
        32+IwtaN2F6F+zXQITWol73hY7lo4uvcejkS1YV0i8/F0oh/eG35QU5BbqaM4mEKGzV1KHPQpwOlmZWh64ragPEVIX
        lVwTzYAnQCRJne/HaiJJ6VfVZxlUkFPBPf3Rx03ulAwxMob+EhLekWUNR+zyk+hHZ0wEnFviF5/55oJxt8+M5n9wHu
        9HtluyHh/Uoa3++lcb5TSYGAwShx3lH8V2SyxbiyDdyM51mzxp+i55yNCIbYlGQhUdiN3MEaiIk+0YpkqNAr1H4Grj
        7JSpjILPxv9RLUiBiJyoY6l9CVbTPTPVrzQEVYcyrlLe52oUgW8N/9F/drdOZQhVoVdH0PXLCrnBs9FK2N2Ep7bvVX
        ++hyKIrmTS4eCDvqWMkZHMkS2kDuMEOjN1Tmzvc34MI5io2+3MmhA/toYx1xHaUfv/vEt8Ol5YEt08lnlFgKWxxOmY
        /SP1+f6/2vq/CId8dklof32FyVj1+qgvcbPGJBF0rmJWowaZPcoljKqtLIAUMSAotQAoERDOHkGhoDDV8V081E2H0S
        wEKWIw1SZ+phZPppDXEh1Ak5kMFa1Kn60Xv3VKAPCKuj7DF03sefwoj6xie82aSx8SDcrUplSuE6Rfl0bsuP2L6/6P
        FkFgV5pYvOHrrOvyEQzik6Iuby6LPL4likn5832Ha37DQSswxaEkVQ5yumkTr6/KY=')
    ) kept (who, rank, status, key, sum, response)
  """

// A repeat has to have the same bytes, so these don't use the shared steps' bodies.
fn six_requests() -> List<Reply> {
  (ann, bo, pat) = (with_token("ann", anns_token), with_token("bo", bos_token), coordinator())
  rest = `"longitude":-72,"antenna_height_m":30,"band":"10m"}`
  anns = `{"callsign":"W1AA","town":"Newington","latitude":41,` + rest
  bos = `{"callsign":"W1BB","town":"Newington","latitude":41.1,` + rest
  sheet = "callsign,latitude,longitude,output_khz\nVE2AA,41.3,-72,29660\nVE2BB,42.1,-72,29620\n"
  key = "idempotency-key"
  [
    ann.with_header(key, "1").post("/applications", anns),
    pat.with_header(key, "2").post("/applications/1/approve", `{"channel":1}`),
    upload(pat.with_header(key, "3"), "north", sheet),
    bo.with_header(key, "4").post("/applications", bos),
    pat.with_header(key, "5").post("/applications/2/reject", `{}`),
    pat.with_header(key, "6").post("/applications/1/correct", `{"latitude":41.05}`),
  ]
}

const applied_by_ann =
  `{"id":1,"email":"ann@example.com","callsign":"W1AA","town":"Newington","latitude":41,`
    + `"longitude":-72,"antenna_height_m":30,"band":"10m",`
    + `"applied_at":"2027-01-07T18:34:43.438487Z","status":"queued","blockers":[]}`

const approved =
  `{"id":1,"email":"ann@example.com","callsign":"W1AA","town":"Newington","latitude":41,`
    + `"longitude":-72,"antenna_height_m":30,"band":"10m",`
    + `"applied_at":"2027-01-07T18:34:43.438487Z","status":"active","channel":1,`
    + `"output_khz":29620,"input_khz":29520,"expires_at":"2028-01-07T18:34:43.448693Z",`
    + `"blockers":[],"decided_by":"pat","decided_at":"2027-01-07T18:34:43.448693Z"}`

const loaded = `{"club":"north","repeaters":2,"loaded_by":"pat",`
  + `"loaded_at":"2027-01-07T18:34:43.471364Z","conflicts":[]}`

const applied_by_bo =
  `{"id":2,"email":"bo@example.com","callsign":"W1BB","town":"Newington","latitude":41.1,`
    + `"longitude":-72,"antenna_height_m":30,"band":"10m",`
    + `"applied_at":"2027-01-07T18:34:43.481283Z","status":"queued","blockers":[]}`

const rejected =
  `{"id":2,"email":"bo@example.com","callsign":"W1BB","town":"Newington","latitude":41.1,`
    + `"longitude":-72,"antenna_height_m":30,"band":"10m",`
    + `"applied_at":"2027-01-07T18:34:43.481283Z","status":"rejected","blockers":[{"id":1,`
    + `"callsign":"W1AA","channel":1,"output_khz":29620,"distance_km":11.1},{"club":"north",`
    + `"callsign":"VE2AA","output_khz":29660,"distance_km":22.2},{"club":"north",`
    + `"callsign":"VE2BB","output_khz":29620,"distance_km":111.1}],"decided_by":"pat",`
    + `"decided_at":"2027-01-07T18:34:43.488541Z"}`

const corrected = `{"id":1,"email":"ann@example.com","callsign":"W1AA","town":"Newington",`
  + `"latitude":41.05,"longitude":-72,"antenna_height_m":30,"band":"10m",`
  + `"applied_at":"2027-01-07T18:34:43.438487Z","status":"active","channel":1,`
  + `"output_khz":29620,"input_khz":29520,"expires_at":"2028-01-07T18:34:43.448693Z",`
  + `"blockers":[],"decided_by":"pat","decided_at":"2027-01-07T18:34:43.448693Z",`
  + `"corrected_by":"pat","corrected_at":"2027-01-07T18:34:43.498871Z"}`

const clashes = `[{"club":"north","callsign":"VE2BB","output_khz":29620,"distance_km":116.6}]`

const directory = `{"items":[{"id":1,"callsign":"W1AA","town":"Newington","band":"10m","channel":1,`
  + `"output_khz":29620,"input_khz":29520,"status":"active",`
  + `"expires_at":"2028-01-07T18:34:43.448693Z"}]}`

const download = "\u{feff}id,callsign,town,latitude,longitude,antenna_height_m,band,channel,"
  + "output_khz,input_khz,status,expires_at\r\n"
  + `"1","W1AA","Newington","41.05","-72","30","10m","1","29620","29520","active",`
  + `"2028-01-07T18:34:43.448693Z"`
  + "\r\n"

fn expect_same_reads() {
  pat = coordinator()
  expect with_token("ann", anns_token).get("/applications/1").body == corrected
  expect pat.get("/applications/2").body == rejected

  var without_distances = rejected
  for km in ["11.1", "22.2", "111.1"] {
    without_distances = without_distances.replace(`,"distance_km":` + km, "")
  }

  expect with_token("bo", bos_token).get("/applications/2").body == without_distances
  expect anonymous().get("/directory").body == directory
  expect pat.get("/assignments.csv").body == download
  expect pat.get("/neighbours").json_at("items") == "[{loaded.replace("[]", "[1]")}]"
  expect pat.get("/applications").int_at("items.size") == 2
}

test "what that release saved reads as it did, and its requests' repeats change nothing" {
  (steps, settings) = (database.Migrations.steps, scenes.settings())
  test_db.run(main.main, steps, settings: settings, inserts: [saved, saved_replies], () => {
    expect_same_reads()
    repeats = six_requests()
    expect repeats.map(reply => reply.status()) == [201, 200, 200, 201, 200, 200]
    expect repeats.map(reply => copy reply.body) == [
      applied_by_ann,
      approved,
      loaded,
      applied_by_bo,
      rejected,
      corrected.trim_suffix("}") + `,"clashes":` + clashes + "}",
    ]
    expect_same_reads()
  })
}
